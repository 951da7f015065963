<!doctype html>
<html lang="en">
<head>
  <meta charset="utf-8">
  <meta name="viewport" content="width=device-width, initial-scale=1">
  <meta name="description" content="Rewrite a family recipe without eggs or dairy, using what's in your cupboard.">
  <title>What Can I Use Instead</title>
  %SCRIPTS%
  %STYLES%
</head>
<body></body>
</html>
