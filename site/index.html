<!doctype html>
<html lang="en">
<head>
  <meta charset="utf-8">
  <meta name="viewport" content="width=device-width, initial-scale=1">
  <title>Old Feature Retirement Board</title>
  <meta name="description" content="See who a server shutdown would strand on phones too old to update, and when it would be safe.">
  %SCRIPTS%
  %STYLES%
</head>
<body></body>
</html>
