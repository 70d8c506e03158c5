<!doctype html>
<html lang="en">
<head>
  <meta charset="utf-8">
  <meta name="viewport" content="width=device-width, initial-scale=1">
  <title>One Look at the Maze</title>
  <meta name="description" content="Glimpse a corn maze, say which gate reaches the scarecrow, and learn how fast your eye travels along paths.">
  %SCRIPTS%
  %STYLES%
</head>
<body></body>
</html>
