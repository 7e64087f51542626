<!doctype html>
<html lang="en">
<head>
  <meta charset="utf-8">
  <meta name="viewport" content="width=device-width, initial-scale=1">
  <meta name="description" content="Drift like a breath of air through a stained-glass cheese.">
  <meta name="theme-color" content="#06070c">
  <title>A Window of Blue Cheese</title>
  %SCRIPTS%
  %STYLES%
</head>
<body></body>
</html>
