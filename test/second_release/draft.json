{"id":"f9e5098d-6e22-4d31-8730-355878c2ef2f","place":"/desk#breakage","path":"/desk","key":"desk[]","presets":[],"changes":[[["machine"],"{\"kind\":\"text\",\"isOptional\":false,\"names\":[],\"parts\":[],\"rowKey\":null,\"hasPassword\":false}",[0,"","",null,false,[]],[0,"A-07","A-07",null,false,[]]],[["bundle"],"{\"kind\":\"text\",\"isOptional\":false,\"names\":[],\"parts\":[],\"rowKey\":null,\"hasPassword\":false}",[0,"","",null,false,[]],[0,"B-77","B-77",null,false,[]]],[["pieces"],"{\"kind\":\"list\",\"isOptional\":false,\"names\":[],\"parts\":[{\"kind\":\"text\",\"isOptional\":false,\"names\":[],\"parts\":[],\"rowKey\":null,\"hasPassword\":false}],\"rowKey\":null,\"hasPassword\":false}",[0,"","",null,false,[[0,"","",null,false,[]],[0,"","",null,false,[]]]],[0,"","",null,false,[[0,"25,4","25,4",null,false,[]],[0,"9","9",null,false,[]],[0,"","",null,false,[]]]]],[["note"],"{\"kind\":\"text\",\"isOptional\":false,\"names\":[],\"parts\":[],\"rowKey\":null,\"hasPassword\":false}",[0,"","",null,false,[]],[0,"Hit the zip","Hit the zip",null,false,[]]]],"fields":{"machine":[{"label":"Machine","text":"A-07"}],"bundle":[{"label":"Bundle","text":"B-77"}],"pieces.0":[{"label":"Piece 1","text":"25,4"}],"pieces.1":[{"label":"Piece 2","text":"9"}],"pieces.2":[],"note":[{"label":"Note (optional)","text":"Hit the zip"}]},"changedAt":1803891600412}
