{"finished":[{"plan":[{"recipe":{"is_long":false,"is_twisty":false,"is_forked":true},"rank":"farthest"},{"recipe":{"is_long":true,"is_twisty":false,"is_forked":true},"rank":"second"},{"recipe":{"is_long":true,"is_twisty":true,"is_forked":false},"rank":"nearest"},{"recipe":{"is_long":true,"is_twisty":true,"is_forked":true},"rank":"third"},{"recipe":{"is_long":false,"is_twisty":true,"is_forked":true},"rank":"farthest"},{"recipe":{"is_long":true,"is_twisty":true,"is_forked":false},"rank":"farthest"},{"recipe":{"is_long":true,"is_twisty":false,"is_forked":false},"rank":"third"},{"recipe":{"is_long":true,"is_twisty":false,"is_forked":false},"rank":"farthest"},{"recipe":{"is_long":false,"is_twisty":false,"is_forked":false},"rank":"farthest"},{"recipe":{"is_long":false,"is_twisty":true,"is_forked":false},"rank":"nearest"},{"recipe":{"is_long":false,"is_twisty":true,"is_forked":true},"rank":"third"},{"recipe":{"is_long":true,"is_twisty":true,"is_forked":true},"rank":"second"},{"recipe":{"is_long":true,"is_twisty":true,"is_forked":true},"rank":"nearest"},{"recipe":{"is_long":false,"is_twisty":false,"is_forked":false},"rank":"second"},{"recipe":{"is_long":false,"is_twisty":false,"is_forked":true},"rank":"second"},{"recipe":{"is_long":false,"is_twisty":true,"is_forked":true},"rank":"second"},{"recipe":{"is_long":true,"is_twisty":true,"is_forked":false},"rank":"third"},{"recipe":{"is_long":true,"is_twisty":false,"is_forked":true},"rank":"third"},{"recipe":{"is_long":true,"is_twisty":true,"is_forked":true},"rank":"farthest"},{"recipe":{"is_long":true,"is_twisty":false,"is_forked":true},"rank":"nearest"},{"recipe":{"is_long":true,"is_twisty":false,"is_forked":true},"rank":"farthest"},{"recipe":{"is_long":false,"is_twisty":true,"is_forked":true},"rank":"nearest"},{"recipe":{"is_long":false,"is_twisty":true,"is_forked":false},"rank":"farthest"},{"recipe":{"is_long":false,"is_twisty":false,"is_forked":false},"rank":"third"},{"recipe":{"is_long":false,"is_twisty":true,"is_forked":false},"rank":"third"},{"recipe":{"is_long":false,"is_twisty":true,"is_forked":false},"rank":"second"},{"recipe":{"is_long":true,"is_twisty":false,"is_forked":false},"rank":"nearest"},{"recipe":{"is_long":false,"is_twisty":false,"is_forked":false},"rank":"nearest"},{"recipe":{"is_long":false,"is_twisty":false,"is_forked":true},"rank":"nearest"},{"recipe":{"is_long":true,"is_twisty":false,"is_forked":false},"rank":"second"},{"recipe":{"is_long":true,"is_twisty":true,"is_forked":false},"rank":"second"},{"recipe":{"is_long":false,"is_twisty":false,"is_forked":true},"rank":"third"}],"trials":[{"order":{"recipe":{"is_long":false,"is_twisty":false,"is_forked":true},"rank":"farthest"},"seed":1238716792,"look":2290,"gate":"south","picked":"farthest"},{"order":{"recipe":{"is_long":true,"is_twisty":false,"is_forked":true},"rank":"second"},"seed":2789781964,"look":2541,"gate":"west","picked":"second"},{"order":{"recipe":{"is_long":true,"is_twisty":true,"is_forked":false},"rank":"nearest"},"seed":2219269361,"look":2118,"gate":"east","picked":"farthest"},{"order":{"recipe":{"is_long":true,"is_twisty":true,"is_forked":true},"rank":"third"},"seed":2164190234,"look":3675,"gate":"west","picked":"third"},{"order":{"recipe":{"is_long":false,"is_twisty":true,"is_forked":true},"rank":"farthest"},"seed":1557085531,"look":2850,"gate":"east","picked":"farthest"},{"order":{"recipe":{"is_long":true,"is_twisty":true,"is_forked":false},"rank":"farthest"},"seed":4288634873,"look":2728,"gate":"east","picked":"farthest"},{"order":{"recipe":{"is_long":true,"is_twisty":false,"is_forked":false},"rank":"third"},"seed":1520048057,"look":1932,"gate":"north","picked":"third"},{"order":{"recipe":{"is_long":true,"is_twisty":false,"is_forked":false},"rank":"farthest"},"seed":2421678124,"look":1717,"gate":"east","picked":"nearest"},{"order":{"recipe":{"is_long":false,"is_twisty":false,"is_forked":false},"rank":"farthest"},"seed":2923760733,"look":1656,"gate":"west","picked":"farthest"},{"order":{"recipe":{"is_long":false,"is_twisty":true,"is_forked":false},"rank":"nearest"},"seed":2065038990,"look":2131,"gate":"west","picked":"nearest"},{"order":{"recipe":{"is_long":false,"is_twisty":true,"is_forked":true},"rank":"third"},"seed":1436190284,"look":2448,"gate":"east","picked":"third"},{"order":{"recipe":{"is_long":true,"is_twisty":true,"is_forked":true},"rank":"second"},"seed":245444980,"look":2858,"gate":"west","picked":"third"},{"order":{"recipe":{"is_long":true,"is_twisty":true,"is_forked":true},"rank":"nearest"},"seed":2637109802,"look":3325,"gate":"west","picked":"farthest"},{"order":{"recipe":{"is_long":false,"is_twisty":false,"is_forked":false},"rank":"second"},"seed":757964100,"look":1786,"gate":"east","picked":"second"},{"order":{"recipe":{"is_long":false,"is_twisty":false,"is_forked":true},"rank":"second"},"seed":2337412682,"look":2360,"gate":"south","picked":"second"},{"order":{"recipe":{"is_long":false,"is_twisty":true,"is_forked":true},"rank":"second"},"seed":2920156221,"look":2819,"gate":"west","picked":"second"},{"order":{"recipe":{"is_long":true,"is_twisty":true,"is_forked":false},"rank":"third"},"seed":3283041098,"look":2870,"gate":"south","picked":"third"},{"order":{"recipe":{"is_long":true,"is_twisty":false,"is_forked":true},"rank":"third"},"seed":2421190600,"look":2804,"gate":"east","picked":"third"},{"order":{"recipe":{"is_long":true,"is_twisty":true,"is_forked":true},"rank":"farthest"},"seed":1621413914,"look":3196,"gate":"north","picked":"farthest"},{"order":{"recipe":{"is_long":true,"is_twisty":false,"is_forked":true},"rank":"nearest"},"seed":1204040834,"look":2586,"gate":"north","picked":"nearest"},{"order":{"recipe":{"is_long":true,"is_twisty":false,"is_forked":true},"rank":"farthest"},"seed":1374848513,"look":2465,"gate":"east","picked":"farthest"},{"order":{"recipe":{"is_long":false,"is_twisty":true,"is_forked":true},"rank":"nearest"},"seed":1907331700,"look":2392,"gate":"south","picked":"nearest"},{"order":{"recipe":{"is_long":false,"is_twisty":true,"is_forked":false},"rank":"farthest"},"seed":4211769870,"look":1913,"gate":"north","picked":"farthest"},{"order":{"recipe":{"is_long":false,"is_twisty":false,"is_forked":false},"rank":"third"},"seed":3753824705,"look":1365,"gate":"south","picked":"third"},{"order":{"recipe":{"is_long":false,"is_twisty":true,"is_forked":false},"rank":"third"},"seed":4009287012,"look":1753,"gate":"north","picked":"third"},{"order":{"recipe":{"is_long":false,"is_twisty":true,"is_forked":false},"rank":"second"},"seed":2416463846,"look":1656,"gate":"south","picked":"second"},{"order":{"recipe":{"is_long":true,"is_twisty":false,"is_forked":false},"rank":"nearest"},"seed":723139555,"look":1750,"gate":"north","picked":"nearest"},{"order":{"recipe":{"is_long":false,"is_twisty":false,"is_forked":false},"rank":"nearest"},"seed":3242064920,"look":1175,"gate":"east","picked":"nearest"},{"order":{"recipe":{"is_long":false,"is_twisty":false,"is_forked":true},"rank":"nearest"},"seed":2519760899,"look":1616,"gate":"south","picked":"nearest"},{"order":{"recipe":{"is_long":true,"is_twisty":false,"is_forked":false},"rank":"second"},"seed":948644312,"look":1541,"gate":"west","picked":"third"},{"order":{"recipe":{"is_long":true,"is_twisty":true,"is_forked":false},"rank":"second"},"seed":1978123169,"look":2135,"gate":"south","picked":"second"},{"order":{"recipe":{"is_long":false,"is_twisty":false,"is_forked":true},"rank":"third"},"seed":309384836,"look":1596,"gate":"east","picked":"third"}]}],"unfinished":{"plan":[{"recipe":{"is_long":true,"is_twisty":false,"is_forked":true},"rank":"farthest"},{"recipe":{"is_long":false,"is_twisty":true,"is_forked":false},"rank":"farthest"},{"recipe":{"is_long":false,"is_twisty":false,"is_forked":false},"rank":"nearest"},{"recipe":{"is_long":true,"is_twisty":true,"is_forked":true},"rank":"nearest"},{"recipe":{"is_long":false,"is_twisty":false,"is_forked":true},"rank":"farthest"},{"recipe":{"is_long":true,"is_twisty":false,"is_forked":false},"rank":"farthest"},{"recipe":{"is_long":true,"is_twisty":true,"is_forked":true},"rank":"third"},{"recipe":{"is_long":true,"is_twisty":true,"is_forked":true},"rank":"farthest"},{"recipe":{"is_long":true,"is_twisty":true,"is_forked":false},"rank":"third"},{"recipe":{"is_long":false,"is_twisty":false,"is_forked":true},"rank":"third"},{"recipe":{"is_long":true,"is_twisty":false,"is_forked":false},"rank":"second"},{"recipe":{"is_long":true,"is_twisty":false,"is_forked":true},"rank":"second"},{"recipe":{"is_long":false,"is_twisty":false,"is_forked":false},"rank":"farthest"},{"recipe":{"is_long":true,"is_twisty":false,"is_forked":false},"rank":"third"},{"recipe":{"is_long":false,"is_twisty":true,"is_forked":true},"rank":"second"},{"recipe":{"is_long":true,"is_twisty":true,"is_forked":false},"rank":"farthest"},{"recipe":{"is_long":false,"is_twisty":false,"is_forked":false},"rank":"second"},{"recipe":{"is_long":false,"is_twisty":true,"is_forked":true},"rank":"third"},{"recipe":{"is_long":false,"is_twisty":true,"is_forked":false},"rank":"second"},{"recipe":{"is_long":true,"is_twisty":false,"is_forked":true},"rank":"nearest"},{"recipe":{"is_long":false,"is_twisty":true,"is_forked":false},"rank":"nearest"},{"recipe":{"is_long":false,"is_twisty":false,"is_forked":false},"rank":"third"},{"recipe":{"is_long":true,"is_twisty":true,"is_forked":true},"rank":"second"},{"recipe":{"is_long":false,"is_twisty":true,"is_forked":false},"rank":"third"},{"recipe":{"is_long":false,"is_twisty":false,"is_forked":true},"rank":"nearest"},{"recipe":{"is_long":true,"is_twisty":false,"is_forked":true},"rank":"third"},{"recipe":{"is_long":false,"is_twisty":true,"is_forked":true},"rank":"nearest"},{"recipe":{"is_long":true,"is_twisty":true,"is_forked":false},"rank":"second"},{"recipe":{"is_long":true,"is_twisty":false,"is_forked":false},"rank":"nearest"},{"recipe":{"is_long":true,"is_twisty":true,"is_forked":false},"rank":"nearest"},{"recipe":{"is_long":false,"is_twisty":false,"is_forked":true},"rank":"second"},{"recipe":{"is_long":false,"is_twisty":true,"is_forked":true},"rank":"farthest"}],"trials":[{"order":{"recipe":{"is_long":true,"is_twisty":false,"is_forked":true},"rank":"farthest"},"seed":1685869976,"look":2849,"gate":"east","picked":"farthest"},{"order":{"recipe":{"is_long":false,"is_twisty":true,"is_forked":false},"rank":"farthest"},"seed":2787538322,"look":1900,"gate":"north","picked":"farthest"},{"order":{"recipe":{"is_long":false,"is_twisty":false,"is_forked":false},"rank":"nearest"},"seed":2551776728,"look":1189,"gate":"north","picked":"farthest"},{"order":{"recipe":{"is_long":true,"is_twisty":true,"is_forked":true},"rank":"nearest"},"seed":3330174320,"look":3599,"gate":"west","picked":"nearest"},{"order":{"recipe":{"is_long":false,"is_twisty":false,"is_forked":true},"rank":"farthest"},"seed":1408916398,"look":2209,"gate":"east","picked":"nearest"},{"order":{"recipe":{"is_long":true,"is_twisty":false,"is_forked":false},"rank":"farthest"},"seed":1105603484,"look":2589,"gate":"west","picked":"nearest"},{"order":{"recipe":{"is_long":true,"is_twisty":true,"is_forked":true},"rank":"third"},"seed":1652202584,"look":4634,"gate":"north","picked":"third"},{"order":{"recipe":{"is_long":true,"is_twisty":true,"is_forked":true},"rank":"farthest"},"seed":3846847445,"look":4451,"gate":"south","picked":"farthest"},{"order":{"recipe":{"is_long":true,"is_twisty":true,"is_forked":false},"rank":"third"},"seed":49785338,"look":3573,"gate":"west","picked":"second"},{"order":{"recipe":{"is_long":false,"is_twisty":false,"is_forked":true},"rank":"third"},"seed":1115841198,"look":3020,"gate":"west","picked":"third"}]}}
