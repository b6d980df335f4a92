<!doctype html>
<html lang="en">
<head>
  <meta charset="utf-8">
  <meta name="viewport" content="width=device-width, initial-scale=1">
  <title>Whose Smoke Is It</title>
  <meta name="description" content="A winter of air readings across a ger district, split into citywide haze, neighborhood buildup and plumes from nearby stoves.">
  %SCRIPTS%
  %STYLES%
</head>
<body></body>
</html>
