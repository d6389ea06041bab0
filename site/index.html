<!doctype html>
<html lang="en">
<head>
  <meta charset="utf-8">
  <meta name="viewport" content="width=device-width, initial-scale=1">
  <title>Where to Sleep Tomorrow</title>
  <meta name="description" content="A trekking lodge's adviser, which says whether the pass fits the days before your flight.">
  %SCRIPTS%
  %STYLES%
</head>
<body></body>
</html>
