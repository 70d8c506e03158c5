<!doctype html>
<html lang="en">
<head>
  <meta charset="utf-8">
  <meta name="viewport" content="width=device-width, initial-scale=1">
  <title>One Look at the Maze</title>
  <meta name="description" content="Glimpse a corn maze, say which gate reaches the scarecrow, and learn how fast your eye travels along paths.">
  <meta name="theme-color" content="#141c15">
  <link rel="icon" href="/icon.svg">
  %SCRIPTS%
  %STYLES%
</head>
<body></body>
</html>
