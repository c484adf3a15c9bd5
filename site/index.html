<!doctype html>
<html lang="en">
<head>
  <meta charset="utf-8">
  <meta name="viewport" content="width=device-width, initial-scale=1">
  <meta name="description" content="Nudge a family's magnets overnight, and see what they make of their notes in the morning.">
  <title>The Refrigerator Door</title>
  %SCRIPTS%
  %STYLES%
</head>
<body></body>
</html>
