<!doctype html>
<html lang="en">
<head>
  <meta charset="utf-8">
  <meta name="viewport" content="width=device-width, initial-scale=1">
  <title>Test Evidence Gone Stale</title>
  <meta name="description" content="A release dashboard that shows which requirements still rest on valid test results, and which reruns would restore the most confidence.">
  <link rel="icon" href="/icon.svg">
  %SCRIPTS%
  %STYLES%
</head>
<body></body>
</html>
