<!doctype html>
<html lang="en">
<head>
  <meta charset="utf-8">
  <meta name="viewport" content="width=device-width, initial-scale=1">
  <title>Geese for the Palace</title>
  <meta name="description" content="Train a flock of geese to carry a small palace south.">
  <link rel="icon" href="/goose.svg">
  %SCRIPTS%
  %STYLES%
</head>
<body></body>
</html>
