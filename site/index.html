<!doctype html>
<html lang="en">
<head>
  <meta charset="utf-8">
  <meta name="viewport" content="width=device-width, initial-scale=1">
  <title>Bell Game Scoreboard</title>
  <meta name="description" content="An open-day scoreboard for the Bell game. Can two separated players beat three in four?">
  %SCRIPTS%
  %STYLES%
</head>
<body></body>
</html>
