<!doctype html>
<html lang="en">
<head>
  <meta charset="utf-8">
  <meta name="viewport" content="width=device-width, initial-scale=1">
  <title>Who Starts the Howling</title>
  <meta name="description" content="Sound a siren, listen to the sled dogs join in, and work out who listens to whom.">
  <meta name="theme-color" content="#080d20">
  <link rel="icon" href="/icon.svg">
  %SCRIPTS%
  %STYLES%
</head>
<body></body>
</html>
