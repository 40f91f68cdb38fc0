<!doctype html>
<html lang="en">
<head>
  <meta charset="utf-8">
  <meta name="viewport" content="width=device-width, initial-scale=1">
  <title>Please Stop Replying</title>
  <meta name="description" content="A puzzle about ending a reply-all storm in as few moves as you can.">
  <link rel="icon" href="/mug.svg">
  %SCRIPTS%
  %STYLES%
</head>
<body></body>
</html>
