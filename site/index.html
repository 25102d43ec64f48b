<!doctype html>
<html lang="en">
<head>
  <meta charset="utf-8">
  <meta name="viewport" content="width=device-width, initial-scale=1">
  <title>When the Illness Began</title>
  <meta name="description" content="Fit exposure and incubation curves to a village’s daily illness counts, and see which gatherings could explain them.">
  %SCRIPTS%
  %STYLES%
</head>
<body></body>
</html>
