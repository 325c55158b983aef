{"id":"528bb04c-10e5-40ea-a80c-f8978524bc90","place":"/shores/0668a13e099e28e4af71c15cccae50e8/change#shore","path":"/shores/0668a13e099e28e4af71c15cccae50e8/change","key":"0668a13e099e28e4af71c15cccae50e8[]","presets":[],"changes":[[["name"],"{\"kind\":\"text\",\"isOptional\":false,\"names\":[],\"parts\":[],\"rowKey\":null,\"hasPassword\":false}",[0,"Long Reef","Long Reef",null,false,[]],[0,"Gull Bay","Gull Bay",null,false,[]]],[["creatures"],"{\"kind\":\"list\",\"isOptional\":false,\"names\":[],\"parts\":[{\"kind\":\"record\",\"isOptional\":false,\"names\":[\"id\",\"name\",\"look\",\"dry_hours\",\"homes_wanted\"],\"parts\":[{\"kind\":\"number\",\"isOptional\":false,\"names\":[],\"parts\":[],\"rowKey\":null,\"hasPassword\":false},{\"kind\":\"text\",\"isOptional\":false,\"names\":[],\"parts\":[],\"rowKey\":null,\"hasPassword\":false},{\"kind\":\"parsed\",\"isOptional\":false,\"names\":[],\"parts\":[],\"rowKey\":null,\"hasPassword\":false},{\"kind\":\"number\",\"isOptional\":false,\"names\":[],\"parts\":[],\"rowKey\":null,\"hasPassword\":false},{\"kind\":\"number\",\"isOptional\":false,\"names\":[],\"parts\":[],\"rowKey\":null,\"hasPassword\":false}],\"rowKey\":{\"typeName\":\"./share/design.Creature\",\"positions\":[0]},\"hasPassword\":false}],\"rowKey\":null,\"hasPassword\":false}",[0,"","",null,false,[[0,"","",null,false,[[0,"0","0",null,false,[]],[0,"Blenny","Blenny",null,false,[]],[0,"fish","fish",null,false,[]],[0,"0","0",null,false,[]],[0,"9","9",null,false,[]]]],"[\"./share/design.Creature\",\"1\"]",[0,"","",null,false,[[0,"2","2",null,false,[]],[0,"Starfish","Starfish",null,false,[]],[0,"starfish","starfish",null,false,[]],[0,"2","2",null,false,[]],[0,"15","15",null,false,[]]]],"[\"./share/design.Creature\",\"3\"]","[\"./share/design.Creature\",\"4\"]","[\"./share/design.Creature\",\"5\"]","[\"./share/design.Creature\",\"6\"]","[\"./share/design.Creature\",\"7\"]","[\"./share/design.Creature\",\"8\"]"]],[0,"","",null,false,["[\"./share/design.Creature\",\"1\"]","[\"./share/design.Creature\",\"3\"]","[\"./share/design.Creature\",\"4\"]","[\"./share/design.Creature\",\"5\"]","[\"./share/design.Creature\",\"6\"]","[\"./share/design.Creature\",\"7\"]","[\"./share/design.Creature\",\"8\"]",[0,"","",null,false,[[0,"225800746974826","225800746974826",null,false,[]],[0,"Starfish","Starfish",null,false,[]],[0,"starfish","starfish",null,false,[]],[0,"2","2",null,false,[]],[0,"3","3",null,false,[]]]]]]]],"fields":{"name":[{"label":"Shore name","text":"Gull Bay"}],"creatures.0.name":[],"creatures.0.look":[],"creatures.0.dry_hours":[],"creatures.0.homes_wanted":[],"creatures.1.name":[],"creatures.1.look":[],"creatures.1.dry_hours":[],"creatures.1.homes_wanted":[],"creatures.2.name":[],"creatures.2.look":[],"creatures.2.dry_hours":[],"creatures.2.homes_wanted":[],"creatures.3.name":[],"creatures.3.look":[],"creatures.3.dry_hours":[],"creatures.3.homes_wanted":[],"creatures.4.name":[],"creatures.4.look":[],"creatures.4.dry_hours":[],"creatures.4.homes_wanted":[],"creatures.5.name":[],"creatures.5.look":[],"creatures.5.dry_hours":[],"creatures.5.homes_wanted":[],"creatures.6.name":[],"creatures.6.look":[],"creatures.6.dry_hours":[],"creatures.6.homes_wanted":[],"creatures.7.name":[{"label":"Name","text":"Starfish"}],"creatures.7.look":[{"label":"Picture","text":"starfish"}],"creatures.7.dry_hours":[{"label":"Dry hours it can bear","text":"2"}],"creatures.7.homes_wanted":[{"label":"Homes it wants","text":"3"}],"-":[{"label":"","text":"You removed a row."}]},"changedAt":1803891605276}