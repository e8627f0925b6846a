{"prefix":"ACME","first_page":1,"installments":[{"first_page":1,"approval":"20df31121316","entries":[{"first_page":1,"last_page":1,"group":"fd05c15c471c0dd1e527c768f7a2fc5c7dab3f1068c317e62e643ed106185f52","document":{"id":"M","original":{"path":"m.eml","digest":"32803402c2335690b34e7f9277ead62d411cd8b4d35a46de22510a7ee4da4393","is_container":true},"decision":"withhold","pages":1,"reason":"","encloses_restricted":true}},{"first_page":2,"last_page":2,"group":"fd05c15c471c0dd1e527c768f7a2fc5c7dab3f1068c317e62e643ed106185f52","document":{"id":"A","parent":"M","original":{"path":"advice.txt","digest":"8322fc99c7753a9895237c255885037b3c0c34c40797182f97f5506003e22367","is_container":false},"decision":"withhold","pages":1,"reason":"","encloses_restricted":false}},{"first_page":3,"last_page":3,"group":"17c2653a6129d7519b265973501f7656713d85482474b697ea5c4e947e00a5cf","document":{"id":"N","original":{"path":"m.eml","digest":"32803402c2335690b34e7f9277ead62d411cd8b4d35a46de22510a7ee4da4393","is_container":true},"decision":"withhold","pages":1,"reason":"","encloses_restricted":false}}],"recalls":[]}],"held":[],"enclosures":[],"keeps_enclosures":true,"blocked_versions":[{"id":"M","original":{"path":"m.eml","digest":"32803402c2335690b34e7f9277ead62d411cd8b4d35a46de22510a7ee4da4393","is_container":true},"decision":{"redact":{"path":"m-black.eml","digest":"bd0e7ae748c0807a5f3ba04dc82798afbf2a30f95146d8d1b4ac0ab7bd2e1ad9","is_container":true}},"pages":1,"reason":"","encloses_restricted":false}]}