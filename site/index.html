<!doctype html>
<html lang="en">
<head>
  <meta charset="utf-8">
  <meta name="viewport" content="width=device-width, initial-scale=1">
  <meta name="description" content="Zoom into a ring of music, and hear it slow down and fill with finer patterns.">
  <meta name="theme-color" content="#0f0b14">
  <link rel="icon" href="/gong.svg">
  <title>Circles Within the Gong</title>
  %SCRIPTS%
  %STYLES%
</head>
<body></body>
</html>
