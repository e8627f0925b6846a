{"prefix":"ACME","first_page":1,"installments":[{"first_page":1,"approval":"29f4ba494356","entries":[{"first_page":1,"last_page":2,"group":"aea0432f94752d74f846669bc0e9c3b5fd03cf83a139c2edda978482e922f845","document":{"id":"M","original":{"path":"offer.txt","digest":"990ee0506b367ae0d6e92d2582a1e84d931ccb114248c1a4795e3e8af5130e25","is_container":false},"decision":"release","pages":2,"reason":"","encloses_restricted":false}},{"first_page":3,"last_page":5,"group":"aea0432f94752d74f846669bc0e9c3b5fd03cf83a139c2edda978482e922f845","document":{"id":"P","parent":"M","original":{"path":"prices.pdf","digest":"eb29b31869a439654af9a9312d76de69e421f4d80530093cfcfcedd5b137c50d","is_container":false},"decision":"release","pages":3,"reason":"","encloses_restricted":false}},{"first_page":6,"last_page":6,"group":"aea0432f94752d74f846669bc0e9c3b5fd03cf83a139c2edda978482e922f845","document":{"id":"A","parent":"M","original":{"path":"advice.pdf","digest":"1fbe33883d866dde376841f2209c38a31890a6dec8f1bced060de879d4e280b9","is_container":false},"decision":"withhold","pages":4,"reason":"","encloses_restricted":false}},{"first_page":7,"last_page":7,"group":"8183a647815cb6d42bdd6b71817a8aa335ad555fb3fe8794a59d9530a8ab8429","document":{"id":"N","original":{"path":"note.txt","digest":"9d527db76b6739d5a71228316e3dc2172441bad2b13cb9a436769ca4ef5a9faa","is_container":false},"decision":"release","pages":1,"reason":"","encloses_restricted":false}},{"first_page":8,"last_page":10,"group":"8183a647815cb6d42bdd6b71817a8aa335ad555fb3fe8794a59d9530a8ab8429","document":{"id":"Q","parent":"N","original":{"path":"prices.pdf","digest":"eb29b31869a439654af9a9312d76de69e421f4d80530093cfcfcedd5b137c50d","is_container":false},"decision":"release","pages":3,"reason":"","encloses_restricted":false}},{"first_page":11,"last_page":12,"group":"0eba76ebcb9ed0d11319a599d6c3de1c029c923574502f8c8f399cca175ccec8","document":{"id":"T","original":{"path":"terms.pdf","digest":"2e9966a6dd345cabab519e50fece955706b266cc8c40adf3c165d45b5dc809a8","is_container":false},"decision":{"redact":{"path":"terms-1.pdf","digest":"358fda385ab3e71a95da8a139327950d0c6095d36f33cb697424aecd0d930e35","is_container":false}},"pages":2,"reason":"","encloses_restricted":false}}]}],"held":[],"enclosures":[]}
