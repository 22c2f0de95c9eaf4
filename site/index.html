<!doctype html>
<html lang="en">
<head>
  <meta charset="utf-8">
  <meta name="viewport" content="width=device-width, initial-scale=1">
  <title>Pedal Steel Porch</title>
  <meta name="description" content="Play a pedal steel guitar, and find the ways to melt one chord into the next.">
  %SCRIPTS%
  %STYLES%
</head>
<body></body>
</html>
