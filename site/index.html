<!doctype html>
<html lang="en">
<head>
  <meta charset="utf-8">
  <meta name="viewport" content="width=device-width, initial-scale=1">
  <title>A New Coat of Mud</title>
  <meta name="description" content="A town replasters its earthen mosque year after year, and you can slice the wall to see every coat.">
  %SCRIPTS%
  %STYLES%
</head>
<body></body>
</html>
