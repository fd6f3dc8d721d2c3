<!doctype html>
<html lang="en">
<head>
  <meta charset="utf-8">
  <meta name="viewport" content="width=device-width, initial-scale=1">
  <title>Ten Seconds to Midnight</title>
  <meta name="description" content="A puzzle: cross a packed square during the countdown, and be beside your friend at midnight.">
  <meta name="theme-color" content="#0b0d26">
  <link rel="icon" href="/icon.svg">
  %SCRIPTS%
  %STYLES%
</head>
<body></body>
</html>
