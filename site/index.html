<!doctype html>
<html lang="en">
<head>
  <meta charset="utf-8">
  <meta name="viewport" content="width=device-width, initial-scale=1">
  <title>Workout as Performed</title>
  <meta name="description" content="Match a ride's power trace to the intervals that were prescribed, with no lap button.">
  %SCRIPTS%
  %STYLES%
</head>
<body></body>
</html>
