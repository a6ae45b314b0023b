Name,Email,Job,Status
Maya Okafor,maya@fernhill.example,Operations manager,active
Daniel Frost,daniel@fernhill.example,Operations manager,active
Priya Nair,priya@fernhill.example,Account executive,active
Grace Liu,grace@fernhill.example,Account executive,active
Omar Haddad,omar@fernhill.example,Account executive,active
Bea Novak,bea@fernhill.example,Account executive,active
Declan Ward,declan@fernhill.example,Account executive,active
Victor Hale,victor@fernhill.example,Account executive,left
Ruth Abara,ruth@fernhill.example,Accountant,active
Sven Olsen,sven@fernhill.example,Accountant,active
Mei Tan,mei@fernhill.example,Accountant,active
Tomás Rivera,tomas@fernhill.example,Engineer,active
Hana Sato,hana@fernhill.example,Engineer,active
Femi Adeyemi,femi@fernhill.example,Engineer,active
Ingrid Berg,ingrid@fernhill.example,Engineer,active
Kofi Mensah,kofi@fernhill.example,Engineer,active
Leo Marchetti,leo@fernhill.example,Engineer,active
Aisha Rahman,aisha@fernhill.example,Support agent,active
Noah Klein,noah@fernhill.example,Support agent,active
Yuki Mori,yuki@fernhill.example,Support agent,active
Carla Mendes,carla@fernhill.example,Support agent,active
Zoe Laurent,zoe@fernhill.example,Designer,active
Arjun Mehta,arjun@fernhill.example,Designer,active
Elif Kaya,elif@fernhill.example,Designer,active
Nadia Petrova,nadia@fernhill.example,Legal counsel,active
