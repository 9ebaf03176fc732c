<!doctype html>
<html lang="en">
<head>
  <meta charset="utf-8">
  <meta name="viewport" content="width=device-width, initial-scale=1">
  <title>Fastener Description Decoder</title>
  <meta name="description" content="Turn cryptic bolt and screw descriptions into comparable attributes, and find the stock lines that are the same part.">
  <link rel="icon" href="/icon.svg">
  %SCRIPTS%
  %STYLES%
</head>
<body></body>
</html>
