<!doctype html>
<html lang="en">
<head>
  <meta charset="utf-8">
  <meta name="viewport" content="width=device-width, initial-scale=1">
  <title>Bringing In the Pirogues</title>
  <meta name="description" content="A puzzle of one rope and many boats. Choose which end to hold as each wave comes in.">
  <meta name="theme-color" content="#0a4a6b">
  <link rel="icon" href="/icon.svg">
  %SCRIPTS%
  %STYLES%
</head>
<body></body>
</html>
