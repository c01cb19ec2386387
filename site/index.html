<!doctype html>
<html lang="en">
<head>
  <meta charset="utf-8">
  <meta name="viewport" content="width=device-width, initial-scale=1">
  <title>Patent Claim Tree</title>
  <meta name="description" content="Expand patent claims, and see which are covered by earlier documents.">
  %SCRIPTS%
  %STYLES%
</head>
<body></body>
</html>
