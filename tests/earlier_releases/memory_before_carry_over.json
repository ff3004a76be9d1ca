{"replies":[[{"fingerprint":"4fe071688f9eea83dee2d1cdc2d2eb200ab240d3d4e5646ae7e53c19e64622f0","truth":{"choice":0}},{"direct":0}]],"spending":{"reports":1,"counts":[["3.000",1]]},"limit":"9.000"}