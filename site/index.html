<!doctype html>
<html lang="en">
<head>
  <meta charset="utf-8">
  <meta name="viewport" content="width=device-width, initial-scale=1">
  <title>Petrel · Aging Probe Power Modes</title>
  <meta name="description" content="Switch the heaters and instruments of an aging space probe, and see how many years each arrangement lasts.">
  %SCRIPTS%
  %STYLES%
</head>
<body></body>
</html>
