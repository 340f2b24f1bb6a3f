<!doctype html>
<html lang="en">
<head>
  <meta charset="utf-8">
  <meta name="viewport" content="width=device-width, initial-scale=1">
  <title>Catch the Palolo Night</title>
  <meta name="description" content="Refold years of reef nights until the worm risings line up, and beat a friend to the next one.">
  %SCRIPTS%
  %STYLES%
</head>
<body></body>
</html>
