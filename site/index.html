<!doctype html>
<html lang="en">
<head>
  <meta charset="utf-8">
  <meta name="viewport" content="width=device-width, initial-scale=1">
  <title>Four Ways to Chase</title>
  <meta name="description" content="Dodge four dogs with a stolen ball, and work out how each one chases.">
  <link rel="icon" href="/ball.svg">
  %SCRIPTS%
  %STYLES%
</head>
<body></body>
</html>
