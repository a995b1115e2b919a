<!doctype html>
<html lang="en">
<head>
  <meta charset="utf-8">
  <meta name="viewport" content="width=device-width, initial-scale=1">
  <meta name="description" content="Patch a solar sail together from shop signs, and race it round Mercury.">
  <title>Shop Sign Regatta</title>
  %SCRIPTS%
  %STYLES%
</head>
<body></body>
</html>
