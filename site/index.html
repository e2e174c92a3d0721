<!doctype html>
<html lang="en">
<head>
  <meta charset="utf-8">
  <meta name="viewport" content="width=device-width, initial-scale=1">
  <title>Handouts Measured in Braille</title>
  <link rel="icon" href="/logo.svg">
  %SCRIPTS%
  %STYLES%
</head>
<body></body>
</html>
