<!doctype html>
<html lang="en">
<head>
  <meta charset="utf-8">
  <meta name="viewport" content="width=device-width, initial-scale=1">
  <title>Keepers of the Tide Pools</title>
  <link rel="icon" href="/creatures/crab.svg">
  %SCRIPTS%
  %STYLES%
</head>
<body></body>
</html>
