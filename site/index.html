<!doctype html>
<html lang="en">
<head>
  <meta charset="utf-8">
  <meta name="viewport" content="width=device-width, initial-scale=1">
  <title>Economic Shock Ordering Board</title>
  <meta name="description" content="Rank economic series from slow to fast, and see which of a model's conclusions depend on that order.">
  %SCRIPTS%
  %STYLES%
</head>
<body></body>
</html>
