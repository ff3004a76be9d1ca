[{"question":{"name":"pet","kind":{"single_choice":["cat","dog"]},"ratio":3.000},"reports":1,"counts":[{"yes":0,"no":1},{"yes":1,"no":0}]},
{"question":{"name":"day","kind":{"single_choice":["mo","tu","we","th","fr","sa","su"]},"ratio":1.500},"reports":1,"counts":[{"yes":0,"no":1},{"yes":0,"no":1},{"yes":0,"no":1},{"yes":0,"no":1},{"yes":1,"no":0},{"yes":0,"no":1},{"yes":0,"no":1}]},
{"question":{"name":"pets","kind":{"multiple_choice":["cat","dog"]},"ratio":3.000},"reports":1,"counts":[{"yes":1,"no":0},{"yes":0,"no":0}]},
{"question":{"name":"smoker","kind":{"multiple_choice":["yes"]},"ratio":3.000},"reports":1,"counts":[{"yes":0,"no":1}]},
{"question":{"name":"age","kind":{"number":{"low":18,"high":99}},"ratio":3.000},"reports":1,"counts":[{"yes":0,"no":1}]}]
