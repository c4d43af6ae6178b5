<!doctype html>
<html lang="en">
<head>
  <meta charset="utf-8">
  <meta name="viewport" content="width=device-width, initial-scale=1">
  <title>A Pumpkin Through November</title>
  <meta name="description" content="Carve a face, prod it and slide the weeks forward as a firm pumpkin turns rubbery and its grin slowly folds shut.">
  <link rel="icon" href="/icon.svg">
  %SCRIPTS%
  %STYLES%
</head>
<body></body>
</html>
