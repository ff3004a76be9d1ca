{"replies":[[{"fingerprint":"4fe071688f9eea83dee2d1cdc2d2eb200ab240d3d4e5646ae7e53c19e64622f0","truth":{"choice":0}},{"direct":0}],[{"fingerprint":"9f496b0a3bd9ae066b1eb9a0851b89ec318d854a40d8c655875c6b5d83ca1140","truth":{"level":"1252556696362994245"}},{"rounding":false}]]}