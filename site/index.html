<!doctype html>
<html lang="en">
<head>
  <meta charset="utf-8">
  <meta name="viewport" content="width=device-width, initial-scale=1">
  <title>Stairs That Never Add Up</title>
  <meta name="description" content="A logic puzzle about impossible staircases. Set every flight, and watch the monks climb for ever.">
  <meta name="theme-color" content="#12142c">
  <link rel="icon" href="/icon.svg">
  %SCRIPTS%
  %STYLES%
</head>
<body></body>
</html>
