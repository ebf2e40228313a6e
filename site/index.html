<!doctype html>
<html lang="en">
<head>
  <meta charset="utf-8">
  <meta name="viewport" content="width=device-width, initial-scale=1">
  <meta name="description" content="A W in a G is WING. Help a shy hedgehog to propose, with very few letter tiles.">
  <link rel="icon" href="/icon.svg">
  <title>A Proposal in Pieces</title>
  %SCRIPTS%
  %STYLES%
</head>
<body></body>
</html>
