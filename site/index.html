<!doctype html>
<html lang="en">
<head>
  <meta charset="utf-8">
  <meta name="viewport" content="width=device-width, initial-scale=1">
  <title>Thin Air Ascent</title>
  <meta name="description" content="Fly a small helicopter up Olympus Mons, and leave its parts behind as the air thins.">
  %SCRIPTS%
  %STYLES%
</head>
<body></body>
</html>
