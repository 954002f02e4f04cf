<!doctype html>
<html lang="en">
<head>
  <meta charset="utf-8">
  <meta name="viewport" content="width=device-width, initial-scale=1">
  <title>Diners Behind the Curtain</title>
  <meta name="description" content="A puzzle. Send sushi past hidden diners, and work out who sits where from the gaps.">
  <link rel="icon" href="/icon.svg">
  %SCRIPTS%
  %STYLES%
</head>
<body></body>
</html>
