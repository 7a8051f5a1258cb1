<!doctype html>
<html lang="en">
<head>
  <meta charset="utf-8">
  <meta name="viewport" content="width=device-width, initial-scale=1">
  <title>Matched Millwork Board</title>
  <meta name="description" content="A shop board that keeps grain-matched panels together, and holds cutting until drawings and site measurements agree.">
  %SCRIPTS%
  %STYLES%
</head>
<body></body>
</html>
