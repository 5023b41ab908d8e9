<!doctype html>
<html lang="en">
<head>
  <meta charset="utf-8">
  <meta name="viewport" content="width=device-width, initial-scale=1">
  <title>Who the Pilot Missed</title>
  <meta name="description" content="A rollout dashboard that shows which device combinations a clean pilot says nothing about.">
  %SCRIPTS%
  %STYLES%
</head>
<body></body>
</html>
