<!doctype html>
<html lang="en">
<head>
  <meta charset="utf-8">
  <meta name="viewport" content="width=device-width, initial-scale=1">
  <title>Fiddling With the Blinds</title>
  <meta name="description" content="Strum the blinds, haul them up crooked, and watch their stripes of sunlight shiver across a cat.">
  <meta name="theme-color" content="#17262a">
  <link rel="icon" href="/icon.svg">
  %SCRIPTS%
  %STYLES%
</head>
<body></body>
</html>
