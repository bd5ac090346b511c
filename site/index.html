<!doctype html>
<html lang="en">
<head>
  <meta charset="utf-8">
  <meta name="viewport" content="width=device-width, initial-scale=1">
  <title>Hide the Anglerfish</title>
  <meta name="description" content="A puzzle of sight lines. Show every fish the lure, and none of them the teeth.">
  %SCRIPTS%
  %STYLES%
</head>
<body></body>
</html>
