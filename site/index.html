<!doctype html>
<html lang="en">
<head>
  <meta charset="utf-8">
  <meta name="viewport" content="width=device-width, initial-scale=1">
  <title>Hiding in the Crowd</title>
  <meta name="description" content="Watch four ordinary facts pick people out of a crowd, then blur the facts until everyone has company.">
  %SCRIPTS%
  %STYLES%
</head>
<body></body>
</html>
