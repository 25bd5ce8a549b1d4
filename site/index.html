<!doctype html>
<html lang="en">
<head>
  <meta charset="utf-8">
  <meta name="viewport" content="width=device-width, initial-scale=1">
  <title>Which Channel Is That Lamp</title>
  <meta name="description" content="Find which dimmer channel feeds each lamp of a house, in a few rounds of lit or dark.">
  <link rel="icon" href="/icon.svg">
  %SCRIPTS%
  %STYLES%
</head>
<body></body>
</html>
