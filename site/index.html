<!doctype html>
<html lang="en-NZ">
<head>
  <meta charset="utf-8">
  <meta name="viewport" content="width=device-width, initial-scale=1">
  <title>Kōrero Pono</title>
  %SCRIPTS%
  %STYLES%
</head>
<body></body>
</html>
