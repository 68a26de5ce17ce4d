<!doctype html>
<html lang="en">
<head>
  <meta charset="utf-8">
  <meta name="viewport" content="width=device-width, initial-scale=1">
  <title>Redirect Mapper</title>
  <meta name="description" content="Pair an old website's pages with a new one's, and export a short list of forwarding rules.">
  %SCRIPTS%
  %STYLES%
</head>
<body></body>
</html>
