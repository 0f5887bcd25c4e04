<!doctype html>
<html lang="en">
<head>
  <meta charset="utf-8">
  <meta name="viewport" content="width=device-width, initial-scale=1">
  <meta name="description" content="Lay reed mats on a floating island that rots from below, and keep it in one piece.">
  <meta name="theme-color" content="#0b2238">
  <link rel="icon" href="/icon.svg">
  <title>Fresh Reeds on Top</title>
  %SCRIPTS%
  %STYLES%
</head>
<body></body>
</html>
