// What the page calls the chosen hours, in each kind of sentence that mentions them.
import ./hours { Hours, all_day }

pub data HourWords {
  name: Text,
  in_a_sentence: Text,
  after_a_period: Text,

  // What a share is a share of, which is only the period if all of that counts.
  this_period: Text,
  the_period: Text,
}

pub fn words_for(hours: Hours) -> HourWords {
  if hours == all_day {
    return HourWords {
      name: "all day",
      in_a_sentence: "all day",
      after_a_period: "",
      this_period: "this period",
      the_period: "the period",
    }
  }

  HourWords {
    name: hours.text(),
    in_a_sentence: "the hours {hours.text()}",
    after_a_period: ", in the hours {hours.text()}",
    this_period: "the counted minutes",
    the_period: "the counted minutes",
  }
}
