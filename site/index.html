<!doctype html>
<html lang="en">
<head>
  <meta charset="utf-8">
  <meta name="viewport" content="width=device-width, initial-scale=1">
  <title>Why the Second Screen Fails</title>
  <meta name="description" content="Trace a laptop's cables to find what limits a monitor, and the cheapest fix from the cupboard.">
  %SCRIPTS%
  %STYLES%
</head>
<body></body>
</html>
