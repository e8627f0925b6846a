{"prefix":"ACME","first_page":1,"installments":[{"first_page":1,"approval":"fe5da0d4f6cd","entries":[{"first_page":1,"last_page":1,"group":"fd05c15c471c0dd1e527c768f7a2fc5c7dab3f1068c317e62e643ed106185f52","document":{"id":"M","original":{"path":"m.eml","digest":"32803402c2335690b34e7f9277ead62d411cd8b4d35a46de22510a7ee4da4393","is_container":false},"decision":"release","pages":1,"reason":"","encloses_restricted":false}},{"first_page":2,"last_page":2,"group":"fd05c15c471c0dd1e527c768f7a2fc5c7dab3f1068c317e62e643ed106185f52","document":{"id":"A","parent":"M","original":{"path":"advice.txt","digest":"8322fc99c7753a9895237c255885037b3c0c34c40797182f97f5506003e22367","is_container":false},"decision":"withhold","pages":1,"reason":"","encloses_restricted":false}}]}],"held":[]}