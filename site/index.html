<!doctype html>
<html lang="en">
<head>
  <meta charset="utf-8">
  <meta name="viewport" content="width=device-width, initial-scale=1">
  <meta name="description" content="Place only homes and lanes, and watch shopkeepers choose their own corners, undercut each other and turn a village into a market town.">
  <link rel="icon" href="/icon.svg">
  <title>Shops Open by Themselves</title>
  %SCRIPTS%
  %STYLES%
</head>
<body></body>
</html>
