{"finished":[{"plan":[{"recipe":{"is_long":true,"is_twisty":false,"is_forked":false},"rank":"third"},{"recipe":{"is_long":false,"is_twisty":false,"is_forked":false},"rank":"nearest"},{"recipe":{"is_long":true,"is_twisty":true,"is_forked":true},"rank":"third"},{"recipe":{"is_long":true,"is_twisty":false,"is_forked":false},"rank":"second"},{"recipe":{"is_long":true,"is_twisty":true,"is_forked":true},"rank":"second"},{"recipe":{"is_long":true,"is_twisty":false,"is_forked":true},"rank":"third"},{"recipe":{"is_long":true,"is_twisty":true,"is_forked":false},"rank":"third"},{"recipe":{"is_long":true,"is_twisty":true,"is_forked":false},"rank":"nearest"},{"recipe":{"is_long":false,"is_twisty":true,"is_forked":false},"rank":"nearest"},{"recipe":{"is_long":true,"is_twisty":false,"is_forked":true},"rank":"farthest"},{"recipe":{"is_long":true,"is_twisty":false,"is_forked":true},"rank":"nearest"},{"recipe":{"is_long":true,"is_twisty":true,"is_forked":true},"rank":"nearest"},{"recipe":{"is_long":true,"is_twisty":false,"is_forked":false},"rank":"nearest"},{"recipe":{"is_long":false,"is_twisty":true,"is_forked":true},"rank":"nearest"},{"recipe":{"is_long":false,"is_twisty":true,"is_forked":false},"rank":"second"},{"recipe":{"is_long":false,"is_twisty":true,"is_forked":false},"rank":"farthest"},{"recipe":{"is_long":false,"is_twisty":true,"is_forked":false},"rank":"third"},{"recipe":{"is_long":false,"is_twisty":true,"is_forked":true},"rank":"farthest"},{"recipe":{"is_long":true,"is_twisty":true,"is_forked":false},"rank":"farthest"},{"recipe":{"is_long":false,"is_twisty":false,"is_forked":true},"rank":"farthest"},{"recipe":{"is_long":false,"is_twisty":false,"is_forked":false},"rank":"farthest"},{"recipe":{"is_long":false,"is_twisty":false,"is_forked":true},"rank":"nearest"},{"recipe":{"is_long":true,"is_twisty":true,"is_forked":true},"rank":"farthest"},{"recipe":{"is_long":false,"is_twisty":false,"is_forked":false},"rank":"third"},{"recipe":{"is_long":true,"is_twisty":false,"is_forked":true},"rank":"second"},{"recipe":{"is_long":false,"is_twisty":false,"is_forked":true},"rank":"third"},{"recipe":{"is_long":false,"is_twisty":false,"is_forked":true},"rank":"second"},{"recipe":{"is_long":true,"is_twisty":true,"is_forked":false},"rank":"second"},{"recipe":{"is_long":false,"is_twisty":false,"is_forked":false},"rank":"second"},{"recipe":{"is_long":true,"is_twisty":false,"is_forked":false},"rank":"farthest"},{"recipe":{"is_long":false,"is_twisty":true,"is_forked":true},"rank":"third"},{"recipe":{"is_long":false,"is_twisty":true,"is_forked":true},"rank":"second"}],"trials":[{"order":{"recipe":{"is_long":true,"is_twisty":false,"is_forked":false},"rank":"third"},"seed":1236671816,"look":2243,"gate":"north","picked":"second","counted":{"paces":28,"bends":7,"forks":0},"fingerprint":2574247321},{"order":{"recipe":{"is_long":false,"is_twisty":false,"is_forked":false},"rank":"nearest"},"seed":3768558466,"look":2475,"gate":"east","picked":"nearest","counted":{"paces":18,"bends":7,"forks":0},"fingerprint":80736698},{"order":{"recipe":{"is_long":true,"is_twisty":true,"is_forked":true},"rank":"third"},"seed":3502357205,"look":4301,"gate":"south","picked":"nearest","counted":{"paces":28,"bends":12,"forks":4},"fingerprint":1042733296},{"order":{"recipe":{"is_long":true,"is_twisty":false,"is_forked":false},"rank":"second"},"seed":2133304683,"look":3507,"gate":"west","picked":"farthest","counted":{"paces":28,"bends":7,"forks":0},"fingerprint":2547941922},{"order":{"recipe":{"is_long":true,"is_twisty":true,"is_forked":true},"rank":"second"},"seed":2615959799,"look":5586,"gate":"north","picked":"nearest","counted":{"paces":28,"bends":12,"forks":4},"fingerprint":2112164985},{"order":{"recipe":{"is_long":true,"is_twisty":false,"is_forked":true},"rank":"third"},"seed":1354588025,"look":5279,"gate":"east","picked":"nearest","counted":{"paces":28,"bends":7,"forks":4},"fingerprint":2998345428},{"order":{"recipe":{"is_long":true,"is_twisty":true,"is_forked":false},"rank":"third"},"seed":472203233,"look":5351,"gate":"south","picked":"third","counted":{"paces":28,"bends":11,"forks":0},"fingerprint":589936539},{"order":{"recipe":{"is_long":true,"is_twisty":true,"is_forked":false},"rank":"nearest"},"seed":2157914788,"look":5235,"gate":"west","picked":"farthest","counted":{"paces":28,"bends":11,"forks":0},"fingerprint":1011356350},{"order":{"recipe":{"is_long":false,"is_twisty":true,"is_forked":false},"rank":"nearest"},"seed":3166485047,"look":4495,"gate":"north","picked":"farthest","counted":{"paces":18,"bends":11,"forks":0},"fingerprint":2089269238},{"order":{"recipe":{"is_long":true,"is_twisty":false,"is_forked":true},"rank":"farthest"},"seed":1908662746,"look":5972,"gate":"east","picked":"nearest","counted":{"paces":28,"bends":6,"forks":4},"fingerprint":2768008578},{"order":{"recipe":{"is_long":true,"is_twisty":false,"is_forked":true},"rank":"nearest"},"seed":3927431270,"look":6000,"gate":"south","picked":"second","counted":{"paces":28,"bends":7,"forks":4},"fingerprint":2039286854},{"order":{"recipe":{"is_long":true,"is_twisty":true,"is_forked":true},"rank":"nearest"},"seed":2948591205,"look":6000,"gate":"west","picked":"third","counted":{"paces":28,"bends":12,"forks":4},"fingerprint":1049627287},{"order":{"recipe":{"is_long":true,"is_twisty":false,"is_forked":false},"rank":"nearest"},"seed":4068332928,"look":5230,"gate":"north","picked":"second","counted":{"paces":28,"bends":7,"forks":0},"fingerprint":4153019366},{"order":{"recipe":{"is_long":false,"is_twisty":true,"is_forked":true},"rank":"nearest"},"seed":495276441,"look":6000,"gate":"east","picked":"second","counted":{"paces":18,"bends":12,"forks":4},"fingerprint":3965434042},{"order":{"recipe":{"is_long":false,"is_twisty":true,"is_forked":false},"rank":"second"},"seed":2384055912,"look":5332,"gate":"south","picked":"third","counted":{"paces":18,"bends":12,"forks":0},"fingerprint":3828854707},{"order":{"recipe":{"is_long":false,"is_twisty":true,"is_forked":false},"rank":"farthest"},"seed":1113298040,"look":5452,"gate":"west","picked":"third","counted":{"paces":18,"bends":12,"forks":0},"fingerprint":4246100867},{"order":{"recipe":{"is_long":false,"is_twisty":true,"is_forked":false},"rank":"third"},"seed":1457615513,"look":5548,"gate":"north","picked":"second","counted":{"paces":18,"bends":11,"forks":0},"fingerprint":2359653851},{"order":{"recipe":{"is_long":false,"is_twisty":true,"is_forked":true},"rank":"farthest"},"seed":416678007,"look":6000,"gate":"east","picked":"second","counted":{"paces":18,"bends":12,"forks":4},"fingerprint":4074904384},{"order":{"recipe":{"is_long":true,"is_twisty":true,"is_forked":false},"rank":"farthest"},"seed":3589775643,"look":6000,"gate":"south","picked":"farthest","counted":{"paces":28,"bends":11,"forks":0},"fingerprint":3351494594},{"order":{"recipe":{"is_long":false,"is_twisty":false,"is_forked":true},"rank":"farthest"},"seed":691447144,"look":5903,"gate":"west","picked":"farthest","counted":{"paces":18,"bends":6,"forks":4},"fingerprint":3294935284},{"order":{"recipe":{"is_long":false,"is_twisty":false,"is_forked":false},"rank":"farthest"},"seed":2635385784,"look":4419,"gate":"north","picked":"farthest","counted":{"paces":18,"bends":6,"forks":0},"fingerprint":1739892252},{"order":{"recipe":{"is_long":false,"is_twisty":false,"is_forked":true},"rank":"nearest"},"seed":2006873019,"look":5845,"gate":"east","picked":"third","counted":{"paces":18,"bends":7,"forks":4},"fingerprint":2272048204},{"order":{"recipe":{"is_long":true,"is_twisty":true,"is_forked":true},"rank":"farthest"},"seed":730035196,"look":6000,"gate":"south","picked":"nearest","counted":{"paces":28,"bends":11,"forks":4},"fingerprint":3426667223},{"order":{"recipe":{"is_long":false,"is_twisty":false,"is_forked":false},"rank":"third"},"seed":124363825,"look":4458,"gate":"west","picked":"second","counted":{"paces":18,"bends":6,"forks":0},"fingerprint":4156353991},{"order":{"recipe":{"is_long":true,"is_twisty":false,"is_forked":true},"rank":"second"},"seed":736828791,"look":6000,"gate":"north","picked":"third","counted":{"paces":28,"bends":6,"forks":4},"fingerprint":227875683},{"order":{"recipe":{"is_long":false,"is_twisty":false,"is_forked":true},"rank":"third"},"seed":2344429580,"look":6000,"gate":"east","picked":"third","counted":{"paces":18,"bends":7,"forks":4},"fingerprint":2238297243},{"order":{"recipe":{"is_long":false,"is_twisty":false,"is_forked":true},"rank":"second"},"seed":2956116727,"look":6000,"gate":"south","picked":"nearest","counted":{"paces":18,"bends":7,"forks":4},"fingerprint":151746484},{"order":{"recipe":{"is_long":true,"is_twisty":true,"is_forked":false},"rank":"second"},"seed":3483555605,"look":6000,"gate":"west","picked":"second","counted":{"paces":28,"bends":11,"forks":0},"fingerprint":326199863},{"order":{"recipe":{"is_long":false,"is_twisty":false,"is_forked":false},"rank":"second"},"seed":668178997,"look":4538,"gate":"north","picked":"second","counted":{"paces":18,"bends":7,"forks":0},"fingerprint":1633725981},{"order":{"recipe":{"is_long":true,"is_twisty":false,"is_forked":false},"rank":"farthest"},"seed":2398810584,"look":5780,"gate":"east","picked":"farthest","counted":{"paces":28,"bends":7,"forks":0},"fingerprint":890168055},{"order":{"recipe":{"is_long":false,"is_twisty":true,"is_forked":true},"rank":"third"},"seed":3275283505,"look":6000,"gate":"south","picked":"second","counted":{"paces":18,"bends":12,"forks":4},"fingerprint":2348549056},{"order":{"recipe":{"is_long":false,"is_twisty":true,"is_forked":true},"rank":"second"},"seed":4231061484,"look":6000,"gate":"west","picked":"third","counted":{"paces":18,"bends":12,"forks":4},"fingerprint":2738245194}]}]}