{"replies":[[{"fingerprint":"8da6a5772286eca7245c5fd88d89f2e818d640602029d18ab68df1900d4dcce3","truth":{"choice":0}},{"direct":0}]],"carried":[[{"fingerprint":"a4916bb9be86e05cd1bd53a147e0014ef6a99e76ffb5c8291dcb1b1fb0831327","truth":{"choice":0}},{"direct":0}]],"spending":{"reports":1,"counts":[["3.000",1]]},"limit":"5.000"}