<!doctype html>
<html lang="en">
<head>
  <meta charset="utf-8">
  <meta name="viewport" content="width=device-width, initial-scale=1">
  <meta name="description" content="Thirty peanuts an evening, five wary crows and one creeping scarecrow. How many can you coax onto your porch railing in a week?">
  <meta name="theme-color" content="#211b1b">
  <title>Peanuts for the Crows</title>
  %SCRIPTS%
  %STYLES%
</head>
<body></body>
</html>
