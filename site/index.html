<!doctype html>
<html lang="en">
<head>
  <meta charset="utf-8">
  <meta name="viewport" content="width=device-width, initial-scale=1">
  <title>Someone Inside the Box Drum</title>
  <meta name="description" content="Write a pattern on a wooden box drum, and somebody inside knocks back.">
  <meta name="theme-color" content="#1e1512">
  <link rel="icon" href="/icon.svg">
  %SCRIPTS%
  %STYLES%
</head>
<body></body>
</html>
