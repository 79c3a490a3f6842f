<!doctype html>
<html lang="en">
<head>
  <meta charset="utf-8">
  <meta name="viewport" content="width=device-width, initial-scale=1">
  <meta name="description" content="Thirty peanuts, five wary crows and one scarecrow. Can you coax a crow onto your porch railing?">
  <meta name="theme-color" content="#211b1b">
  <title>Peanuts for the Crows</title>
  %SCRIPTS%
  %STYLES%
</head>
<body></body>
</html>
