<!doctype html>
<html lang="en">
<head>
  <meta charset="utf-8">
  <meta name="viewport" content="width=device-width, initial-scale=1">
  <title>The Nose Shall Continue</title>
  <meta name="description" content="Arrange twelve generations of marriages, pull the lever, and print a magnificent nose exactly when history requires.">
  <link rel="icon" href="/icon.svg">
  %SCRIPTS%
  %STYLES%
</head>
<body></body>
</html>
