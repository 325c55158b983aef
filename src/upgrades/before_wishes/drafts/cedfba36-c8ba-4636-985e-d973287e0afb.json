{"id":"cedfba36-c8ba-4636-985e-d973287e0afb","place":"/new-shore/cove#shore","path":"/new-shore/cove","key":"0[]","presets":[],"changes":[[["name"],"{\"kind\":\"text\",\"isOptional\":false,\"names\":[],\"parts\":[],\"rowKey\":null,\"hasPassword\":false}",[0,"Limpet Cove","Limpet Cove",null,false,[]],[0,"Gull Bay","Gull Bay",null,false,[]]],[["creatures"],"{\"kind\":\"list\",\"isOptional\":false,\"names\":[],\"parts\":[{\"kind\":\"record\",\"isOptional\":false,\"names\":[\"id\",\"name\",\"look\",\"dry_hours\",\"homes_wanted\"],\"parts\":[{\"kind\":\"number\",\"isOptional\":false,\"names\":[],\"parts\":[],\"rowKey\":null,\"hasPassword\":false},{\"kind\":\"text\",\"isOptional\":false,\"names\":[],\"parts\":[],\"rowKey\":null,\"hasPassword\":false},{\"kind\":\"parsed\",\"isOptional\":false,\"names\":[],\"parts\":[],\"rowKey\":null,\"hasPassword\":false},{\"kind\":\"number\",\"isOptional\":false,\"names\":[],\"parts\":[],\"rowKey\":null,\"hasPassword\":false},{\"kind\":\"number\",\"isOptional\":false,\"names\":[],\"parts\":[],\"rowKey\":null,\"hasPassword\":false}],\"rowKey\":{\"typeName\":\"./share/design.Creature\",\"positions\":[0]},\"hasPassword\":false}],\"rowKey\":null,\"hasPassword\":false}",[0,"","",null,false,[[0,"","",null,false,[[0,"0","0",null,false,[]],[0,"Blenny","Blenny",null,false,[]],[0,"fish","fish",null,false,[]],[0,"0","0",null,false,[]],[0,"5","5",null,false,[]]]],"[\"./share/design.Creature\",\"1\"]","[\"./share/design.Creature\",\"2\"]","[\"./share/design.Creature\",\"3\"]"]],[0,"","",null,false,["[\"./share/design.Creature\",\"1\"]","[\"./share/design.Creature\",\"2\"]","[\"./share/design.Creature\",\"3\"]",[0,"","",null,false,[[0,"237772844187801","237772844187801",null,false,[]],[0,"Starfish","Starfish",null,false,[]],[0,"starfish","starfish",null,false,[]],[0,"2","2",null,false,[]],[0,"3","3",null,false,[]]]]]]]],"fields":{"name":[{"label":"Shore name","text":"Gull Bay"}],"creatures.0.name":[],"creatures.0.look":[],"creatures.0.dry_hours":[],"creatures.0.homes_wanted":[],"creatures.1.name":[],"creatures.1.look":[],"creatures.1.dry_hours":[],"creatures.1.homes_wanted":[],"creatures.2.name":[],"creatures.2.look":[],"creatures.2.dry_hours":[],"creatures.2.homes_wanted":[],"creatures.3.name":[{"label":"Name","text":"Starfish"}],"creatures.3.look":[{"label":"Picture","text":"starfish"}],"creatures.3.dry_hours":[{"label":"Dry hours it can bear","text":"2"}],"creatures.3.homes_wanted":[{"label":"Homes it wants","text":"3"}],"-":[{"label":"","text":"You removed a row."}]},"changedAt":1803891600221}