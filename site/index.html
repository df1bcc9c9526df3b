<!doctype html>
<html lang="en">
<head>
  <meta charset="utf-8">
  <meta name="viewport" content="width=device-width, initial-scale=1">
  <title>A Very Slow Courtship</title>
  <meta name="description" content="Lead a shy glacier through ten thousand years of flirtation, and see the landscape that it leaves.">
  %SCRIPTS%
  %STYLES%
</head>
<body></body>
</html>
