{"replies":[[{"fingerprint":"1f5ebb360e224d807dd3e6f65e91c2cf79e6a3b3329e8a5ed7cc285ff5a4376c","truth":{"choice":1}},{"direct":1}],
[{"fingerprint":"dd1303c5c8fba00ee53e827daca15e7374b3fb56a882efd87ebfd519fb7e5919","truth":{"choice":4}},{"unary":[false,false,false,false,true,false,false]}],
[{"fingerprint":"fd655d6334149b1306f46ae4405d48f51a92286b7999a7ebe2d851aabb991fa9","truth":{"choices":[true,false]}},{"spot_check":[0,true]}],
[{"fingerprint":"a30e0410e621b220ec87fd0abb6557ed8b118ee924e07d32e76ceea70805612d","truth":{"choices":[false]}},{"spot_check":[0,false]}],
[{"fingerprint":"9f496b0a3bd9ae066b1eb9a0851b89ec318d854a40d8c655875c6b5d83ca1140","truth":{"number":1252556696362994245}},{"rounding":false}]]}
