<!doctype html>
<html lang="en">
<head>
  <meta charset="utf-8">
  <meta name="viewport" content="width=device-width, initial-scale=1">
  <meta name="description" content="A logic puzzle. Work out an old woman's blind signals from what her neighbors can see.">
  <link rel="icon" href="icon.svg">
  <title>A Code of Window Blinds</title>
  %SCRIPTS%
  %STYLES%
</head>
<body></body>
</html>
