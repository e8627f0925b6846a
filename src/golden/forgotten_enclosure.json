{"prefix":"ACME","first_page":1,"installments":[{"first_page":1,"approval":"e949c70ff6a5","entries":[{"first_page":1,"last_page":1,"group":"17c2653a6129d7519b265973501f7656713d85482474b697ea5c4e947e00a5cf","document":{"id":"M","original":{"path":"m.eml","digest":"32803402c2335690b34e7f9277ead62d411cd8b4d35a46de22510a7ee4da4393","is_container":true},"decision":"withhold","pages":1,"reason":"","encloses_restricted":false}}]}],"held":[{"id":"A","parent":"M","original":{"path":"advice.txt","digest":"8322fc99c7753a9895237c255885037b3c0c34c40797182f97f5506003e22367","is_container":false},"decision":"withhold","pages":1,"reason":"","encloses_restricted":false}],"enclosures":[]}